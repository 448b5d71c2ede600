@import "stet/look";

@palette { color: #47702c; gray: warm }

:root {
  --font-heading: "Iowan Old Style", "Palatino Linotype", Georgia, "Liberation Serif", serif;
  --trouble: light-dark(#b8281a, #ff9585);
  --grass: #446633;
}
