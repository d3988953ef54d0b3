@import "stet/look";

@palette { color: #24466b; gray: warm; buttons: ink }

:root {
  --font-heading: "Iowan Old Style", "Palatino Linotype", Georgia, "Liberation Serif", serif;
  --radius: 8px;
  --ink: #14212e;
  --paper: light-dark(#f6f3ec, #121518);
  --sheet: light-dark(#fffefb, #1c2025);
  --highlight: light-dark(#7a5600, #ffd466);
  --highlight-wash: light-dark(#fdf0c8, #3b3217);

  /* Each bidder has one color throughout. Orange and blue stay apart for color-blind readers. */
  --bidder-a: light-dark(#b8480f, #ff9d5c);
  --bidder-b: light-dark(#14679e, #6cc0f5);
}

body { background: var(--paper) }
.page-width { max-width: 78rem; margin-inline: auto; padding-inline: clamp(1rem, 3vw, 2rem) }
.masthead { background: var(--ink); color: var(--foreground) }

.side-a { --side: var(--bidder-a) }
.side-b { --side: var(--bidder-b) }
.bidder { color: var(--side); font-weight: 600 }
