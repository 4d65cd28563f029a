import icons { Icon }
import ../state/commands
import ../state/lab
import ../state/sound

pub view Masthead() {
  <header class="masthead">
    <hgroup>
      <h1>"Cells That Mark Places"</h1>
      if lab.is_ready {
        <p>"An invented hour in the brain of {lab.rat_name}, a rat in a Norwegian lab."</p>
      }
    </hgroup>
    if lab.is_ready {
      <div class="buttons">
        <button
          class="ghost"
          aria-pressed={sound.is_on}
          data-tip="Hear the cells that have a favorite place, or the one in the spotlight"
          on.click={sound.toggle()}
        >
          <Icon name={if sound.is_on { icons.volume_2 } else { icons.volume_x }}/>"Sound"
        </button>
        <button
          class="ghost"
          disabled={not lab.has_previous_rat}
          on.click={lab.meet_previous_rat()}
        >
          <Icon name={icons.undo_2}/>"Previous rat"
        </button>
        <button class="ghost" aria-busy={lab.is_working} on.click={lab.meet_next_rat()}>
          <Icon name={icons.rat}/>"Another rat"
        </button>
        <button class="ghost" on.click={commands.show_help(true)}>
          <Icon name={icons.circle_question_mark}/>"How it works"
        </button>
      </div>
    }
  </header>
}
