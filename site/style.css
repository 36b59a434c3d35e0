@import "stet/look";

@palette { color: #a99cff }

body {
  background: radial-gradient(ellipse at 32% 42%, #1d1848, #0a0920 62%) fixed #0a0920;
}

.sky { position: relative; height: 80dvh }
.sky canvas { position: absolute; inset: 0; width: 100%; height: 100% }
