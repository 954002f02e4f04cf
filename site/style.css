@import "stet/look";
@import "./styles/page.css";
@import "./styles/restaurant.css";

@palette { color: #c23b22 }
