@import "stet/look";
@import "./styles/page.css";
@import "./styles/restaurant.css";
@import "./styles/seats.css";
@import "./styles/cards.css";

@palette { color: #c23b22 }
