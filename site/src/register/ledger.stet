// The register's part of the page.
import extra/data_table/pagination { Pagination }
import widgets/dialog
import widgets/toasts
import ../copying { TakeAway }
import ../words/phrases
import ./keeping
import ./listing { Item }
import ./papers { Notice }
import ./register { Refusal }

const page_size = 12

pub view Ledger() {
  var chosen_page = 1
  var refusal: Refusal? = none
  live newest_waiting = keeping.current.waiting().last()
  live items = listing.of(keeping.current)
  live page_count = max(@items.size.ceil_div(page_size), 1)
  live page = min(@chosen_page, @page_count)
  live shown = @items[(@page - 1) * page_size..min(@page * page_size, @items.size)].list()

  // The button that was pressed may have gone or been disabled, so the focus moves to the outcome.
  fn finish(outcome: Refusal?) {
    @refusal = outcome
    Window.focus("register-tools")
  }

  fn publish() {
    bulletin = keeping.publish() catch reason { return finish(reason) }
    toasts.show("Published Weekly Notices {bulletin.number.text()}.", kind: :success)
    @chosen_page = 1
    finish(none)
  }

  action ask_to_withdraw(notice: Notice) {
    skip if running

    question = "Withdraw Notice {notice.paper.number.text()}?"
    detail = "Its figures will come off the charts{if notice.warning is none { "" } else { ", and its warning will be cancelled" }}."
    if not await dialog.confirm(
      question,
      detail: detail,
      accept: "Withdraw",
      is_destructive: true,
    ) {
      return
    }

    keeping.withdraw(notice.paper) catch reason { return finish(reason) }
    finish(none)
  }

  action ask_to_empty() {
    skip if running

    detail =
      "Every Notice, warning and bulletin will be lost, and the numbers will start again from 1."
    if not await dialog.confirm(
      "Empty the register?",
      detail: detail,
      accept: "Empty it",
      is_destructive: true,
    ) {
      return
    }

    keeping.empty() catch reason { return finish(reason) }
    @chosen_page = 1
    finish(none)
  }

  <section class="part register">
    <h2>"The register"</h2>
    <p>"All that the office has issued, from the newest. It's kept in this browser alone."</p>
    <div class="tools row" id="register-tools" tabindex="-1">
      <button disabled={@newest_waiting is none} on.click={publish()}>"Publish the week"</button>
      <button
        class="ghost end"
        disabled={@items.is_empty() and not keeping.is_unreadable}
        on.click={ask_to_empty()}
      >
        "Empty the register"
      </button>
    </div>
    if @refusal is some(reason) { <p class="alert danger" role="alert">{reason.advice}</p> }
    if keeping.is_unreadable {
      <p class="alert warning">{Refusal.unreadable.advice}</p>
    } else if @items.is_empty() {
      <p class="panel empty">"The register is empty. Issue a draft to begin it."</p>
    }
    <div class="items">
      for item in @shown key item.title() {
        <Record item={item}>
          if @newest_waiting is some(notice) and notice.paper == item.paper {
            <button
              class="small end"
              aria-label="Withdraw {item.title()}"
              on.click={ask_to_withdraw(notice)}
            >
              "Withdraw"
            </button>
          }
        </Record>
      }
    </div>
    if @page_count > 1 {
      <Pagination
        page={@page}
        page_count={@page_count}
        label="The register's pages"
        on.change={@chosen_page = value}
      />
    }
  </section>
}

view Record(item: Item, children: view()) {
  live title = item.title()

  <article class="panel record" data-kind={item.kind}>
    <header>
      <h3>{@title}</h3>
      <TakeAway title={@title} text={item.paper.text} file_name={item.file_name()}/>
      <p>
        <span class="day muted">{phrases.date(item.paper.day)}</span>
        <span class="badge" class.danger={item.kind == :warning and item.cancellation is none}>
          {item.state}
        </span>
        children()
      </p>
    </header>
    if item.cancellation is some(message) {
      <div class="cancellation">
        <p>{message}</p>
        <TakeAway
          title="Cancellation of {@title}"
          text={message}
          file_name="cancel-{item.file_name()}"
        />
      </div>
    }
    <pre>{item.paper.text}</pre>
  </article>
}
