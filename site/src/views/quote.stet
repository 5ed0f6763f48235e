// The new machines that would take the stuck copies, or why none would.
import ../console
import ../rules/cluster { Cluster, max_zone_size }
import ../rules/model { Move, Quote }
import ../rules/offers { Offer }
import ../rules/packing { max_covered, max_machines }
import ../rules/quotes { Omission }
import ./evictions { Evictions }
import ./words

pub view QuoteCard() {
  if not console.is_quoting { return }

  <section class="quote" aria-label="Quote">
    if console.quote is some(quote)
        and console.quoted_cluster is some(after)
        and console.quote_offer is some(offer) {
      <Terms quote={quote} after={after} offer={offer}/>
    } else {
      <h3>"No quote can be made"</h3>
      <LeftOut covered={[]} after={console.simulation.cluster}/>
    }
  </section>
}

view Terms(quote: Quote, after: Cluster, offer: Offer) {
  <h3>
    "{quote.orders.size.with_noun("new machine", "new machines")}, at {words.dollars(quote.price())} more a month"
  </h3>
  <ul>
    for index, order in quote.orders key index {
      host = after.machines.size - quote.orders.size + index
      <li>
        <span class="order">
          <b>{after.machines[host].name}</b>": {order.size.label}, in {order.zone.label}"
        </span>
        <span class="price">{words.dollars(order.size.price)}</span>
        <p class="covered">
          "For {words.list(after.residents(host).map(replica => replica.name))}"
        </p>
      </li>
    }
  </ul>
  if offer.evictions.is_empty() {
    <p>"Nothing else moves, and nothing is evicted."</p>
  } else {
    <Evictions names={offer.evictions}/>
  }
  if quote.moves.size < console.stuck.size {
    <h4>"Left out"</h4>
    <LeftOut covered={quote.moves} after={after}/>
  }
  <footer>
    <button aria-pressed={console.previewed == :quote} on.click={console.toggle_preview(:quote)}>
      "Preview"
    </button>
    <button class="primary" on.click={console.take_up(offer)}>"Accept the quote"</button>
  </footer>
}

view LeftOut(covered: [Move], after: Cluster) {
  live omissions = quotes.omissions(console.simulation.cluster, console.stuck, covered, after)

  <div class="left-out" tabindex="0" role="group" aria-label="Copies left out">
    for omission, names in @omissions key omission {
      <p>{describe(omission, words.list(names))}</p>
    }
  </div>
}

fn describe(omission: Omission, names: Str) -> Text {
  no_help = "No new machine can help {names}, since"
  match omission {
    :too_large => "{no_help} even a Large one is too small."
    :all_down => "{no_help} every zone is down."
    :siblings => "{no_help} each zone that’s up has a sibling."
    :siblings_once_quoted =>
      "{no_help} each zone that’s up would have a sibling once this quote is carried out."
    :all_full => "{no_help} each zone that’s up has {max_zone_size} machines."
    :siblings_or_full => "{no_help} each zone that’s up has a sibling or {max_zone_size} machines."
    :past_limit => "A quote stops at {max_covered} copies, which leaves {names}."
    :crowded_out => "{names} can’t be covered too. A quote has at most {max_machines} machines, and a zone {max_zone_size}."
  }
}
