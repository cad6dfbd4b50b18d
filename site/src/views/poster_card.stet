// Shows where a poster's ink falls in the spectrum, so that she can tune her speed to it.
import ../rules/posters { Glimpse }
import ../stroll

pub view PosterCard() {
  if posters.in_sight(stroll.lens) is some(glimpse) {
    <section id="poster" class="panel glass" aria-label="Poster">
      <span class="caption">"Poster · ink arrives at {glimpse.wavelength.to_fixed(0)} nm"</span>
      <div class="spectrum" aria-hidden="true">
        <span>"ultraviolet"</span>
        <span>"infrared"</span>
        <i style.left="{place_on_bar(glimpse.wavelength)}%"></i>
      </div>
      <p class.words={glimpse.legibility == :legible}>{advice(glimpse)}</p>
    </section>
  }
}

// The bar runs from 140 to 2000 nanometers, evenly by ratio, which puts the rainbow in its middle.
fn place_on_bar(wavelength: F64) -> F64 {
  (100.0 * (wavelength / 140.0).ln() / (2000.0 / 140.0).ln()).clamp(1.0, 99.0).round_to(1)
}

fn advice(glimpse: Glimpse) -> Text {
  is_infrared = glimpse.poster.is_infrared()
  match glimpse.legibility {
    :legible => "“{glimpse.poster.words()}”"
    :too_small => "The ink shows! Keep this speed until the letters look big enough."
    :too_red if is_infrared => "Too red to see. Walk toward it faster."
    :too_red => "Now it's too red to see. Slow down."
    :too_violet if is_infrared => "Now it's too violet to see. Slow down."
    :too_violet => "Too violet to see. Hurry away from it, and look back."
  }
}

expect place_on_bar(400.0) == 39.5 and place_on_bar(700.0) == 60.5
