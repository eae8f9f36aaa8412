@import "stet/look";

@palette { color: #f4c56a; gray: cool }

main { display: grid; grid-template-columns: repeat(5, 1fr); background: #06283a; }
