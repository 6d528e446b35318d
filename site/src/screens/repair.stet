// The offer to repair a mirror, or the receipt for it.
import icons { Icon }
import ../rules/chart { Mirror }
import ../rules/fault { bill_for, weeks_to_repair }
import ../rules/project { Order, Project }
import ../session
import ../words/terms { money }

pub view Repair(project: Project, mirror: Mirror) {
  <div class="repair" tabindex="-1" aria-live="polite">
    <Icon name={icons.wrench}/>
    if project.order_for(mirror) is some(order) {
      <Receipt order={order} project={project}/>
    } else if project.belief(mirror).admits_trouble() {
      <Offer project={project} mirror={mirror}/>
    } else {
      <p class="muted">"You can order a repair once a memo admits a fault, or you see one."</p>
    }
  </div>
}

view Offer(project: Project, mirror: Mirror) {
  live severity = project.belief(mirror).severity()
  live price = bill_for(@severity)
  live weeks = weeks_to_repair(@severity)
  live terms = "{money(@price)} and {@weeks.with_noun("week", "weeks")}"

  <p>
    if project.has_seen_fault(mirror) {
      "A repair will take " <b>{@terms}</b> ". Each week that it waits adds $1M."
    } else {
      "Going by the memo, a repair will take " <b>{@terms}</b> ". The real bill may be higher."
    }
    if @price > project.reserve {
      <strong>"That's more than your reserve."</strong>
    } else if project.week + @weeks > project.launch_week {
      <strong>"It won't be back in time unless you delay the launch."</strong>
    }
  </p>
  <button
    class="primary"
    disabled={@price > project.reserve}
    on.click={session.play(:order_repair(mirror))}
  >
    "Order the repair"
  </button>
}

view Receipt(order: Order, project: Project) {
  <p>
    "The repair cost " <b>{money(order.bill)}</b>
    if order.estimate < order.bill { ", though the memo suggested {money(order.estimate)}" }
    if order.back_in_week > project.week {
      ". It will be back in week {order.back_in_week}."
    } else {
      ". It came back in week {order.back_in_week}."
    }
    if order.back_in_week > project.launch_week {
      <strong>"That's after the launch, so it will fly with its fault unless you delay."</strong>
    }
  </p>
}
