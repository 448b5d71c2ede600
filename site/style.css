@import "stet/look";

@palette { color: #47702c; gray: warm }

:root {
  --font-heading: "Iowan Old Style", "Palatino Linotype", Georgia, "Liberation Serif", serif;
  --grass: #446633;
}
