.board {
  position: absolute;
  inset: 0;
  width: 100%;
  height: 100%;
  background: #648f45;
  cursor: crosshair;
  touch-action: none;
  user-select: none;
}

/* Pieces come and go during a drag, so the board itself takes every press but those on a grip. */
.camera { pointer-events: none }
