// The notice that a save had moves which the rules refuse. A toast would cover the page's buttons.

pub view LeftOut(count: Int, on.dismiss) {
  <div class="left-out alert warning" role="status">
    <p>
      if count == 1 {
        "1 saved move isn't allowed by today's rules, and was left out."
      } else {
        "{count} saved moves aren't allowed by today's rules, and were left out."
      }
    </p>
    <button class="small" on.click={on.dismiss()}>"Dismiss"</button>
  </div>
}
