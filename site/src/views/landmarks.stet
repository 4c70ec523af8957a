// The mills and the towns, as one week's water leaves them.
import ../rules/outcome { Outcome }
import ../rules/valley { Mill, Town }
import ../screen

pub view MillHouse(mill: Mill, outcome: Outcome) {
  live power = outcome.power_at(mill)

  <g class="mill" class.turning={@power > 0} transform={screen.layout.mill_site(mill).translate()}>
    <House x={-8} y={8} width={34} height={22} roof="#5d6770"/>
    <g transform="translate(19 4)">
      <g class="wheel">
        <circle r="13"/>
        <path d="M-17 0h34M0-17v34M-12-12l24 24M-12 12l24-24"/>
      </g>
    </g>
    <text class="name" y="-34">{mill.label}</text>
    if @power > 0 {
      <g class="earned" transform={screen.layout.earnings_offset(mill).translate()} key={@power}>
        <rect x="-22" y="-12" width="44" height="24" rx="12"/>
        <text y="5">"+{@power}"</text>
      </g>
    }
  </g>
}

pub view TownSquare(town: Town, outcome: Outcome) {
  live arriving = outcome.arriving(town)
  live limit = outcome.works.limit(town)

  <g
    class="town town-{town.name}"
    class.flooded={outcome.floods(town)}
    class.parched={outcome.parches(town)}
    transform={screen.layout.town_site(town).translate()}
  >
    <House x={-18} y={2} width={22} height={22} roof="#a8452f"/>
    <House x={8} y={2} width={13} height={34} roof="#5d6770"/>
    <House x={30} y={6} width={22} height={20} roof="#a8452f"/>
    <House x={-40} y={16} width={24} height={16} roof="#c7693a"/>
    <House x={-6} y={17} width={26} height={15} roof="#c7693a"/>
    <House x={46} y={20} width={22} height={15} roof="#c7693a"/>
    <path
      class="floodwater"
      d="M-66 4q8-8 16 0t17 0 17 0 17 0 17 0 17 0 17 0 16 0c10 30-20 34-67 34s-78-4-67-34Z"
    />
    for ring in 0..outcome.works.levees_at(town) {
      wall = "M{-60 - ring * 8} -4C{-66 - ring * 8} {34 + ring * 9} {70 + ring * 8} {36 + ring * 9} {64 + ring * 8} 0"
      <g class="levee"><path d={wall}/><path class="stones" d={wall}/></g>
    }
    <g class="sign" transform="translate(0 -70)">
      <rect x="-62" y="-22" width="124" height="44" rx="8"/>
      <text class="town-name" y="-3">{town.label}</text>
      <text class="town-state" y="14">
        if outcome.floods(town) {
          "Flooded: {@arriving} of {@limit}"
        } else if outcome.parches(town) {
          "Thirsty: {@arriving} of {town.need}"
        } else {
          "limit {@limit}"
        }
      </text>
    </g>
  </g>
}

// The orchards are why Alderford needs water in a dry week.
pub view Orchard(is_parched: Bool) {
  <g class="orchard" class.parched={is_parched} transform={screen.layout.orchard.translate()}>
    <rect x="-40" y="-30" width="80" height="60" rx="8" transform="skewX(-10)"/>
    for index in 0..12 {
      <g transform="translate({index % 4 * 18 - 24 - index / 4 * 3} {index / 4 * 18 - 18})">
        <circle class="crown" r="7"/>
        <path class="fruit" d="M-3-2h.1M3 0h.1M-1 3h.1"/>
      </g>
    }
  </g>
}

// `x` and `y` are the middle of the doorstep.
view House(x: Int, y: Int, width: Int, height: Int, roof: Literal) {
  <g transform="translate({x} {y})">
    <rect class="wall" x={-width / 2} y={-height} width={width} height={height}/>
    <path d="M{-width / 2 - 3} {-height}H{width / 2 + 3}L0 {-height - 12}Z" fill={roof}/>
    <path class="openings" d="M-3 0v-8M4 {4 - height}v4"/>
  </g>
}
