@import "stet/look";
@import "./styles/page.css";
@import "./styles/restaurant.css";
@import "./styles/seats.css";
@import "./styles/cards.css";
@import "./styles/notebook.css";
@import "./styles/ending.css";
@import "./styles/dialogs.css";

@palette { color: #c23b22 }
