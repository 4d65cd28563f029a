/* The browser scrolls up and down, and leaves sideways drags and pinches to the page. */
.area { touch-action: pan-y }
