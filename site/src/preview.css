.glue-preview {
  fill: none;
  stroke-linecap: round;
  stroke-linejoin: round;
}

.aim .area {
  fill: rgb(140 140 140 / 0.1);
  stroke: gray;
  stroke-width: 2.5;
  stroke-dasharray: 3 9;
  stroke-linecap: round;
}

.aim .sweep {
  stroke-width: 10;
  stroke-linecap: round;
}

.stencil-preview .paper {
  fill: rgb(140 140 150 / 0.3);
}

.stencil-preview .cut {
  fill: none;
  stroke: #e0245e;
  stroke-width: 4;
  stroke-linecap: round;
  stroke-linejoin: round;
}

.stencil-preview .drag {
  stroke: gray;
  stroke-width: 4;
  stroke-dasharray: 1 10;
  stroke-linecap: round;
}

.stencil-preview .grip {
  fill: white;
  stroke: #e0245e;
  stroke-width: 4;
}
