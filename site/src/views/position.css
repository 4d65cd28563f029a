.place-axis {
  display: flex;
  grid-area: places;
  flex-direction: column;
  justify-content: space-between;
  margin: -5px 8px -5px 0;
  color: var(--dim);
  font-size: 11px;
  line-height: 10px;
  text-align: right;
}
