.glue-preview {
  fill: none;
  stroke-linecap: round;
  stroke-linejoin: round;
}

.aim .area {
  fill: rgb(140 140 140 / 0.1);
  stroke: gray;
  stroke-width: 2.5;
  stroke-dasharray: 3 9;
  stroke-linecap: round;
}

.aim .sweep {
  stroke-width: 10;
  stroke-linecap: round;
}
