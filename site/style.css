@import "stet/look";
@import "./inks.css";

@palette { color: #b04a24; gray: warm }
