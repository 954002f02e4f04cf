@import "stet/look";
@import "./styles/page.css";
@import "./styles/restaurant.css";
@import "./styles/seats.css";
@import "./styles/cards.css";
@import "./styles/notebook.css";

@palette { color: #c23b22 }
