// The portraits that are taken each week, as the days go by.
import browser
import icons { Icon }
import ./brush { Pen, pen_of, spare_pen }
import ./calendar { Day, date_of, portrait_days, short_date_of }
import ./days

const width = 525
const height = 425

// How many of `portrait_days` this pumpkin has reached.
var taken = 0

pub fn show_taken(count: Int) { @taken = count }

pub fn pen_for(day: Day) -> Pen {
  canvas = document.element("#portrait-{day}").as<HTMLCanvasElement>()
  pen_of(canvas else panic("a portrait is a canvas"))
}

// The portraits side by side on a cream card, each with its date.
fn strip() -> HTMLCanvasElement {
  // The portraits are fetched in order, each of them once.
  claim before pen_for(day) { portrait_days.get(pen_for.calls.size) == day }

  border = 24
  pen = spare_pen(border + @taken * (width + border), height + 4 * border)
  pen.fill_style = "#fff1dc"
  pen.fill_rect(0, 0, pen.canvas.width, pen.canvas.height)
  pen.fill_style = "#2a1406"
  pen.font = "italic 32px Georgia, serif"
  pen.text_align = :center
  for i, day in portrait_days[..@taken] {
    left = border + i * (width + border)
    pen.draw_image(pen_for(day).canvas, left, border)
    pen.fill_text(date_of(day), left + width / 2, height + 3 * border)
  }

  pen.canvas
}

fn download_strip() {
  picture = await strip().blob("image/png") else panic("the strip has a size")
  Files.download(File([picture], "pumpkin-through-november.png", type: "image/png"))
}

pub view Portraits() {
  <section aria-labelledby="portraits-heading">
    <h2 id="portraits-heading">"Week by week"</h2>
    <div class="portraits">
      for i, day in portrait_days key day {
        <button
          class="plain portrait"
          class.taken={i < @taken}
          aria-label="Go to {date_of(day)}"
          aria-current={if day == days.today { "date" } else { "false" }}
          on.click={days.go_to(day)}
        >
          <canvas id="portrait-{day}" width={width} height={height}></canvas>
          <span>{short_date_of(day)}</span>
        </button>
      }
      <button class="download" disabled={@taken < 2} on.click={await download_strip()}>
        <Icon name={icons.download}/>"Save strip"
      </button>
    </div>
  </section>
}
