// The frame that the three kinds of decision share. Each row of its list has a <div> that describes
// one choice, and then a button.

pub view DecisionPanel(title: Str, note: Str, children: view(), ...section) {
  <section class="panel" aria-label={title} ...>
    <header><h2>{title}</h2> <span class="note">{note}</span></header>
    children()
  </section>
}
