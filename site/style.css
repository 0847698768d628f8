@import "stet/look";

@palette { color: #27493f }

body { margin: 0; }
main { display: grid; height: 100dvh; }

/* The floor is checkered linoleum, under a lamp. */
.stage {
  position: relative;
  overflow: hidden;
  background:
    radial-gradient(closest-corner, #fff6dc80 40%, #7a4d2440),
    repeating-conic-gradient(from 45deg, #e2cba4 0 25%, #dac097 0 50%) center / 84px 84px;
}

#painting, #room { position: absolute; max-width: none; }
#painting { top: 50%; left: 50%; translate: -50% -50%; border-radius: 50%; background: #b79b7080; box-shadow: 0 3px 12px #4d301455; }
#room { inset: 0; width: 100%; height: 100%; }
