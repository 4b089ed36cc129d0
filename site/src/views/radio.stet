// The log of arrivals, departures and breakdowns.
import ../console
import ../news

pub view Radio() {
  live items = news.so_far(console.shift)

  <section class="radio panel">
    <h2>"Radio"</h2>
    <ol aria-label="Radio log" tabindex="0">
      for at, item in @items key @items.size - at {
        <li class.trouble={item.is_trouble}>
          <span class="figure">"{console.time(item.at)} "</span>
          {item.text}
        </li>
      }
    </ol>
  </section>
}
