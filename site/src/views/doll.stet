// A paper doll of a child, drawn to scale and dressed in whatever the plan has for them.
import ../rules/clothes { Item, Kind }

// What each kind of clothing covers.
type Limbs = bare | half_covered | covered

data Cut {
  has_hood: Bool = false,
  has_body: Bool = true,
  has_skirt: Bool = false,
  arms: Limbs,
  legs: Limbs,
}

table cut_of(kind: Kind) -> Cut {
  :snowsuit          => Cut { has_hood: true, arms: :covered, legs: :covered }
  :coat or :raincoat => Cut { has_hood: true, arms: :covered, legs: :bare }
  :sweater           => Cut { arms: :covered, legs: :bare }
  :swimsuit          => Cut { arms: :bare, legs: :bare }
  :shorts            => Cut { has_body: false, arms: :bare, legs: :half_covered }
  :top               => Cut { arms: :half_covered, legs: :bare }
  :pants             => Cut { has_body: false, arms: :bare, legs: :covered }
  :dress             => Cut { has_skirt: true, arms: :half_covered, legs: :bare }
  :sleepsuit         => Cut { arms: :covered, legs: :covered }
}

// The doll is drawn in centimeters, with the ground at 0. Heads grow more slowly than the rest.
data Figure { height: F64, head: F64, neck: F64, hip: F64, chest: F64, limb: F64 }

fn figure_of(millimeters: Int) -> Figure {
  height = F64(millimeters) / 10.0
  head = 6.0 + height * 0.07
  neck = 2.0 * head - height
  Figure {
    height,
    head,
    neck,
    hip: neck * 0.46,
    chest: 4.0 + height * 0.07,
    limb: 3.0 + height * 0.05,
  }
}

// Returns a path for the left limb and its mirror image, of which `part` is drawn.
fn pair(x: F64, y: F64, across: F64, down: F64, part: F64) -> Text {
  "M{-x} {y}l{-across * part} {down * part}M{x} {y}l{across * part} {down * part}"
}

fn Figure.arms(self, part: F64) -> Text {
  pair(@chest * 0.8, @neck + @limb * 0.8, @chest * 0.95, (@hip - @neck) * 0.78, part)
}

fn Figure.legs(self, part: F64) -> Text {
  pair(@chest * 0.5, @hip - @limb * 0.3, @chest * 0.15, -@hip - @limb * 0.25, part)
}

fn Figure.body(self, flare: F64, hem: F64) -> Text {
  (shoulder, side) = (@chest * 0.72, @chest * flare - 2.0)
  "M{-shoulder} {@neck + 2.0}H{shoulder}L{side} {hem}H{-side}z"
}

// The picture is `tallest` millimeters high, so that dolls who stand together share a scale.
pub view Doll(millimeters: Int, tallest: Int, wearing: [Item], ...svg) {
  figure = figure_of(millimeters)
  top = tallest / 10 + 6
  face = figure.head - figure.height

  <svg
    class="doll"
    viewBox="-34 {-top} 68 {top}"
    preserveAspectRatio="xMidYMax meet"
    aria-hidden="true"
    ...
  >
    <g class="paper">
      <path d={figure.legs(1.0)} stroke-width={figure.limb * 1.1}/>
      <path d={figure.arms(1.0)} stroke-width={figure.limb * 0.85}/>
    </g>
    // Under the hand-me-downs, everyone has plain clothes of their own.
    <path class="own-pants" d={figure.legs(0.84)} stroke-width={figure.limb * 1.2}/>
    <g class="own-top">
      <path d={figure.arms(0.3)} stroke-width={figure.limb}/>
      <path class="solid" d={figure.body(1.0, figure.hip)}/>
    </g>
    for item in wearing.sorted_by(item => -Int(item.kind)) {
      <Clothes figure={figure} item={item}/>
    }
    <circle class="head" cy={face} r={figure.head}/>
    <path
      class="hair"
      d="M-1 0A1 1 0 0 1 1 0Q.6-.2.3-.55Q-.3-.2-1 0"
      transform="translate(0 {face}) scale({figure.head + 0.5})"
    />
    <path
      class="face"
      d="M{-figure.head * 0.36} {face + 1.0}v0.8M{figure.head * 0.36} {face + 1.0}v0.8M-3 {face + figure.head * 0.48}q3 2.6 6 0"
    />
  </svg>
}

view Clothes(figure: Figure, item: Item) {
  cut = cut_of(item.kind)

  <g class="clothes" data-cloth={item.color.name}>
    if cut.legs is not :bare {
      <path
        d={figure.legs(if cut.legs is :half_covered { 0.35 } else { 0.86 })}
        stroke-width={figure.limb * 1.35}
      />
    }
    if cut.arms is not :bare {
      <path
        d={figure.arms(if cut.arms is :half_covered { 0.35 } else { 0.8 })}
        stroke-width={figure.limb * 1.15}
      />
    }
    if cut.has_body {
      <path class="solid" d={figure.body(1.12, figure.hip + 1.0)}/>
    }
    if cut.has_skirt {
      <path class="solid" d={figure.body(1.7, figure.hip * 0.6)}/>
    }
    if cut.has_hood {
      <circle class="solid" cy={figure.head - figure.height} r={figure.head + 1.0}/>
    }
  </g>
}
