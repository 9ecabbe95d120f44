// A notice laid out for printing, whether for the public or for one store.
import ../../share/cans { CanRange }
import ../../src/notices { Wording }
import ./ranges { count_cans, Ranges }

pub view Poster(
  headline: Str,
  products: [Text],
  is_withdrawn: Bool,
  byline: view(),
  children: view(),
) {
  <article class="poster" class.withdrawn={is_withdrawn}>
    <p class="banner">
      if is_withdrawn { "Recall withdrawn" } else { "Product recall" }
    </p>
    <hgroup><h1>{headline}</h1><p>byline()</p></hgroup>
    <section><h2>"Products"</h2><p>{products.join(", ")}</p></section>
    children()
  </article>
}

// `children` go under the can numbers.
pub view Recalled(wording: Wording, ranges: [CanRange], heading: Str, children: view()) {
  <section>
    <h2>{heading}</h2>
    <Ranges ranges={ranges} label="Recalled can numbers"/>
    <p class="muted">
      "{count_cans(ranges)} in all. Each range includes its first and last number."
    </p>
    children()
  </section>
  <section><h2>"What's wrong"</h2><p>{wording.hazard}</p></section>
  <section><h2>"What to do"</h2><p><strong>{wording.advice}</strong></p></section>
}
