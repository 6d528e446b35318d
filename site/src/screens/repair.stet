// The offer to repair a mirror, or the receipt for it.
import icons { Icon }
import ../rules/budget { Timing, timing_of }
import ../rules/chart { Mirror }
import ../rules/fault { bill_for, weeks_to_repair }
import ../rules/project { Order, Project }
import ../session
import ../words/terms { money }

pub view Repair(project: Project, mirror: Mirror) {
  <div class="repair" tabindex="-1" aria-live="polite">
    <Icon name={icons.wrench}/>
    if project.order_for(mirror) is some(order) {
      <Receipt order={order} project={project}/>
    } else if project.belief(mirror).admits_trouble() {
      <Offer project={project} mirror={mirror}/>
    } else {
      <p class="muted">"You can order a repair once a memo admits a fault, or you see one."</p>
    }
  </div>
}

view Offer(project: Project, mirror: Mirror) {
  live severity = project.belief(mirror).severity()
  live price = bill_for(@severity)
  live weeks = weeks_to_repair(@severity)
  live terms = "{money(@price)} and {@weeks.with_noun("week", "weeks")}"
  live timing = timing_of(project.week + @weeks, project.launch_week, project.reserve - @price)

  <p>
    if project.has_seen_fault(mirror) {
      "A repair will take " <b>{@terms}</b> ". Each week that it waits adds $1M."
    } else {
      "Going by the memo, a repair will take "
      <b>{@terms}</b>
      ". It may really cost more, and take longer."
    }
    if @price > project.reserve {
      <strong>"That's more than your reserve."</strong>
    } else if warning_on_offer(@timing) is some(warning) {
      <strong>{warning}</strong>
    }
  </p>
  <button
    class="primary"
    disabled={@price > project.reserve}
    on.click={session.play(:order_repair(mirror))}
  >
    "Order the repair"
  </button>
}

table warning_on_offer(timing: Timing) -> Str? {
  :in_time          => none
  :needs_delay      => "It won't be back in time unless you delay the launch."
  :delay_too_costly => "It won't be back in time, and you wouldn't have enough left for the delay."
  :after_last_date  => "It won't be back in time, even for the last launch date."
}

view Receipt(order: Order, project: Project) {
  live timing = timing_of(order.back_in_week, project.launch_week, project.reserve)

  <p>
    "The repair cost " <b>{money(order.bill)}</b>
    if order.estimate < order.bill { ", though the memo suggested {money(order.estimate)}" }
    if order.back_in_week > project.week {
      ". It will be back in week {order.back_in_week}."
    } else {
      ". It came back in week {order.back_in_week}."
    }
    if warning_on_receipt(@timing) is some(warning) { <strong>{warning}</strong> }
  </p>
}

table warning_on_receipt(timing: Timing) -> Str? {
  :in_time          => none
  :needs_delay      => "That's after the launch, so it will fly with its fault unless you delay."
  :delay_too_costly => "That's after the launch, and your reserve won't cover the delay."
  :after_last_date  => "That's after the last launch date, so it will fly with its fault."
}
