.board {
  position: absolute;
  inset: 0;
  width: 100%;
  height: 100%;
  background: #648f45;
  cursor: crosshair;
  touch-action: none;
  user-select: none;
}

.dough-white { --dough: #fbeec9; --crust: #cf9242 }
.dough-golden { --dough: #f8dc9c; --crust: #c0742a }
.dough-sponge { --dough: #fde7a0; --crust: #dfa032 }
.dough-rye { --dough: #e6c99e; --crust: #8f5630 }
.dough-ginger { --dough: #e3ac6c; --crust: #a25a22 }
