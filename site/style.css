@import "stet/look";
@import "./styles/frame.css";
@import "./styles/stage.css";
@import "./styles/panel.css";
@import "./styles/players.css";
@import "./styles/report.css";
@import "./styles/layout.css";
@import "./styles/small-screens.css";

@palette { color: #f2c14e; gray: warm }

:root {
  --font-heading: "Iowan Old Style", "Palatino Linotype", Palatino, Georgia, serif;
  --font-size: 1rem;
  --radius: 0.7rem;
  --dusk: #141c15;
  --gold: #f2c14e;
  --water: #4db5ec;
  --right: #9fdc6a;
  --wrong: #ff9478;
  --gutter: clamp(0.6rem, 2.4vmin, 1.6rem);
}
