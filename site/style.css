@import "stet/look";
@import "./styles/frame.css";
@import "./styles/plan.css";
@import "./styles/map.css";
@import "./styles/concerns.css";
@import "./styles/register.css";
@import "./styles/overview.css";
@import "./styles/narrow.css";

@palette { color: #b42a5c; gray: warm }

:root {
  --font-heading: "Iowan Old Style", "Palatino Linotype", Palatino, Georgia, "Liberation Serif", serif;
  --radius: 10px;
  --paper: light-dark(#faf5ea, #1b1714);
  --sheet: light-dark(#fffdf8, #27221e);
  --line: light-dark(#e3d8c2, #40382f);
  --alarm: light-dark(#b3261e, #ff9d92);
  --good: light-dark(#356b2c, #9bd08a);
}

[data-use=sown] { --use: #b42a5c; --use-text: light-dark(#9c1f4d, #ff9cc0) }
[data-use=resting] { --use: #9aa86a; --use-text: light-dark(#52601f, #c5d493) }
[data-use=grazed] { --use: #3f8f8a; --use-text: light-dark(#1d6661, #86d6d0) }
