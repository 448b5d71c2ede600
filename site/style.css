@import "stet/look";
@import "./print.css";

@palette { color: #47702c; gray: warm }

:root {
  --font-heading: "Iowan Old Style", "Palatino Linotype", Georgia, "Liberation Serif", serif;
  --trouble: light-dark(#b8281a, #ff9585);
  --swap: light-dark(#1743c4, #9db5ff);
  --grass: #446633;
  --star: #ffd43b;
}

/* A name may be long, with no space at which to break it. */
dialog, .toast, .printed-key { overflow-wrap: anywhere }
