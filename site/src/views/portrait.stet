// The whole family in a month of the reader's choosing, each household in its own weather.
import icons { Icon }
import ../rules/family { Household }
import ../rules/lacks { wardrobe_of }
import ../rules/months { Month, Span, year_of }
import ../rules/route { Wearer }
import ../rules/seasons { Climate, Season }
import ../state
import ../words
import ./doll { Doll }
import ./garment { Garment }
import ./parts { households, kid_color }

table Weather | label: Str | icon: icons.Drawing {
  winter      | "Winter"   | icons.snowflake
  spring      | "Spring"   | icons.sprout
  summer      | "Summer"   | icons.sun
  fall        | "Fall"     | icons.leaf
}

// The weather goes by the same seasons as the clothes do.
fn weather_in(climate: Climate, month: Month) -> Weather {
  if Season.winter.is_on(climate, month) { return :winter }
  if Season.summer.is_on(climate, month) { return :summer }
  if Season.winter.is_on(climate, month - 1) { :spring } else { :fall }
}

pub view Portrait(shown: Span, edit months_ahead: Int) {
  live month = shown.first + @months_ahead
  live tallest = state.plan.wearers
      .filter_map(it => it.growth.height_in(min(shown.last, it.growth.last_month())))
      .max()
    else 1000

  <div class="portrait card">
    <div class="homes">
      for household in households() {
        children = state.plan.wearers.filter(
          it => it.household == household.id and it.growth.last_month() >= shown.first
        )
        if not children.is_empty() {
          <Home household={household} wearers={children} month={@month} tallest={@tallest}/>
        }
      }
    </div>
    <div class="time">
      <output>"{words.month_name(@month)} {year_of(@month)}"</output>
      <input
        type="range"
        aria-label="Months from now"
        aria-valuetext={words.month(@month)}
        min="0"
        max={shown.length() - 1}
        value={edit @months_ahead}
      />
      <small class="muted">"Slide to watch them grow"</small>
    </div>
  </div>
}

view Home(household: Household, wearers: [Wearer], month: Month, tallest: Int) {
  weather = weather_in(household.climate, month)

  <div class="home" data-weather={weather.name} style.flex-grow="{wearers.size}">
    <header>
      <h2>{household.name}</h2>
      <span class="weather"><Icon name={weather.icon}/>{weather.label}</span>
    </header>
    <ul>
      for wearer in wearers {
        <Sitter wearer={wearer} month={month} tallest={tallest}/>
      }
    </ul>
  </div>
}

view Sitter(wearer: Wearer, month: Month, tallest: Int) {
  live garments = wardrobe_of(state.plan, wearer.id)
  live wearing = @garments.filter(garment => garment.is_worn_in(month)).map(garment => garment.item)

  height = wearer.growth.height_in(month)

  <li class="sitter" data-kid="{kid_color(wearer.id)}">
    <div class="stand">
      if height is some(millimeters) {
        <Doll millimeters={millimeters} tallest={tallest} wearing={@wearing}/>
      }
    </div>
    <a class="name" href="/family/{Int(wearer.id)}">{wearer.name}</a>
    <small class="muted">
      {words.age(wearer.growth.first_month(), month)}
      if height is some(millimeters) { " · {words.about_centimeters(millimeters)}" }
    </small>
    <div class="wearing">
      for item in @wearing {
        <a
          href="/clothes/{Int(item.id)}"
          aria-label="{wearer.name} has {item.name}"
          data-tip={item.name}
        >
          <Garment kind={item.kind} color={item.color}/>
        </a>
      }
    </div>
  </li>
}
