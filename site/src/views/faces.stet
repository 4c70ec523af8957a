// The faces of the cards. The suits are drawn, since fonts differ and some turn them into emoji.
import ../rules/cards { Card, Suit }

// Each outline fills a square from -10 to 10.
table outline(suit: Suit) -> Str {
  :spades   => "M0-10C3-5 9-2 9 3a4.3 4.3 0 0 1-7.7 2.4Q1.6 8.5 4 10h-8q2.4-1.5 2.7-4.6A4.3 4.3 0 0 1-9 3C-9-2-3-5 0-10Z"
  :hearts   => "M0 9.5C-3 5-9.5 1-9.5-4A5 5 0 0 1 0-5.5 5 5 0 0 1 9.5-4C9.5 1 3 5 0 9.5Z"
  :clubs    => "M-3.3-2A4.6 4.6 0 1 1 3.3-2 4.6 4.6 0 1 1 1.2 4.8Q1.5 8.5 4 10h-8q2.5-1.5 2.8-5.2A4.6 4.6 0 1 1-3.3-2Z"
  :diamonds => "M0-10Q3.5-4.5 8 0 3.5 4.5 0 10-3.5 4.5-8 0-3.5-4.5 0-10Z"
}

// Four colors make the suits quicker to tell apart than two would.
table color(suit: Suit) -> Literal {
  :spades   => "#22313a"
  :hearts   => "#c9302f"
  :clubs    => "#1f7a48"
  :diamonds => "#b85c00"
}

pub view Face(card: Card) {
  <svg class="face" viewBox="0 0 60 82" aria-hidden="true" fill={color(card.suit())}>
    <rect width="60" height="82" rx="7" fill="#fffaf0"/>
    <rect x="3" y="3" width="54" height="76" rx="4.5" fill="none" stroke="#e6dcc3"/>
    <text x="8" y="29" font-size="27">{card.sign()}</text>
    <path d={outline(card.suit())} transform="translate(36 56) scale(1.6)"/>
  </svg>
}

// A small card to go inside a drawing, centered on the origin.
pub view SmallFace(card: Card) {
  <g class="small-face" fill={color(card.suit())}>
    <rect x="-13" y="-19" width="26" height="38" rx="4" fill="#fffaf0" stroke="#35586b"/>
    <text y="-3" font-size="16" text-anchor="middle">{card.sign()}</text>
    <path d={outline(card.suit())} transform="translate(0 8) scale(0.66)"/>
  </g>
}

// Some small cards side by side.
pub view Strip(cards: List<Card>) {
  live width = max(cards.size, 1) * 28

  <svg
    class="strip"
    viewBox="0 0 {@width} 40"
    role="img"
    aria-label={cards.map(card => card.name()).join(", ")}
  >
    for position, card in cards {
      <g transform="translate({position * 28 + 14} 20)"><SmallFace card={card}/></g>
    }
  </svg>
}
