@import "stet/look";

@palette { color: #c22f43; gray: warm }

:root {
  color-scheme: light;
  --mat: #1c4541;
  --paper: #fbf5e9;
}

/* The page is a cutting mat. */
body {
  margin: 0;
  background:
    radial-gradient(ellipse at 50% 40%, #ffffff14, #00000040),
    linear-gradient(#ffffff0d 1px, transparent 1px) center / 32px 32px,
    linear-gradient(90deg, #ffffff0d 1px, transparent 1px) center / 32px 32px,
    var(--mat);
}

.stage { width: 960px; margin: 2rem auto }
