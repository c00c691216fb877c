// The register's part of the page.
import extra/data_table/pagination { Pagination }
import ../copying { TakeAway }
import ../words/phrases
import ./keeping
import ./listing { Item }
import ./register { Refusal }

const page_size = 12

pub view Ledger() {
  var chosen_page = 1
  live items = listing.of(keeping.current)
  live page_count = max(@items.size.ceil_div(page_size), 1)
  live page = min(@chosen_page, @page_count)
  live shown = @items[(@page - 1) * page_size..min(@page * page_size, @items.size)].list()

  <section class="part register" id="register" tabindex="-1">
    <h2>"The register"</h2>
    <p>"All that the office has issued, from the newest. It's kept in this browser alone."</p>
    if keeping.is_unreadable {
      <p class="alert warning">{Refusal.unreadable.advice}</p>
    } else if @items.is_empty() {
      <p class="panel empty">"The register is empty. Issue a draft to begin it."</p>
    }
    <div class="items">
      for item in @shown key item.title() { <Record item={item}/> }
    </div>
    if @page_count > 1 {
      <Pagination
        page={@page}
        page_count={@page_count}
        label="The register's pages"
        on.change={@chosen_page = value}
      />
    }
  </section>
}

view Record(item: Item) {
  live title = item.title()

  <article class="panel record" data-kind={item.kind}>
    <header>
      <h3>{@title}</h3>
      <TakeAway title={@title} text={item.paper.text} file_name={item.file_name()}/>
      <p>
        <span class="day muted">{phrases.date(item.paper.day)}</span>
        <span class="badge" class.danger={item.kind == :warning and item.cancellation is none}>
          {item.state}
        </span>
      </p>
    </header>
    if item.cancellation is some(message) {
      <div class="cancellation">
        <p>{message}</p>
        <TakeAway
          title="Cancellation of {@title}"
          text={message}
          file_name="cancel-{item.file_name()}"
        />
      </div>
    }
    <pre>{item.paper.text}</pre>
  </article>
}
