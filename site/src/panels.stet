// The words and figures that lie over the picture.
import icons { Icon }
import ./controls
import ./report { LogReport, Report, TreeReport }
import ./rules/resin { most_units }

pub view Masthead(report: Report) {
  <header class="panel masthead">
    <h1>"Engravers Under the Bark"</h1>
    <button
      class="ghost icon"
      aria-label="Field guide"
      data-tip="Field guide"
      on.click={controls.run(:guide)}
    >
      <Icon name={icons.book_open}/>
    </button>
    <RecordButton/>
    <p class="tally">
      <span>{report.living.with_noun("tree", "trees")}</span>
      <span>{report.beetles.with_noun("beetle", "beetles")}</span>
      <span>{report.spell.label}</span>
    </p>
    <p class="legend">
      <span class="invitation">"Come and help"</span>
      <span class="crowding">"No room"</span>
    </p>
  </header>
}

view RecordButton() {
  <button
    class="ghost icon record-button"
    aria-label="Forester's record"
    aria-pressed={controls.shows_record}
    data-tip="Forester's record"
    on.click={controls.run(:record)}
  >
    <Icon name={icons.chart_line}/>
  </button>
}

pub view TreeCard(tree: TreeReport) {
  live signal_scale = max(max(tree.signals.invitation, tree.signals.crowding), 300)

  <aside class="panel tree-card" aria-label="This tree">
    <h2>{tree.condition.label}</h2>
    <dl>
      if tree.condition is :overcome | :falling | :log | :stripped {
        <Figure label="Mothers inside" amount={tree.mothers}/>
        <Figure label="Young growing" amount={tree.growing}/>
        <Figure label="Young flown" amount={tree.flown}/>
      } else {
        <Figure label="Resin" amount={tree.resin} out_of={most_units} class="resin"/>
        <Figure label="Boring in" amount={tree.boring}/>
        <Figure label="Pitched out" amount={tree.repelled}/>
      }
      <Figure
        label="Invitation"
        amount={tree.signals.invitation}
        out_of={@signal_scale}
        class="invitation"
      />
      <Figure
        label="Crowding"
        amount={tree.signals.crowding}
        out_of={@signal_scale}
        class="crowding"
      />
    </dl>
    match (tree.condition, controls.tool) {
      (:log, :strip) => <p>"Touch it to strip it."</p>
      (:stripped, :strip) => {}
      (:log | :stripped, _) => <p>"Touch it to peel it open."</p>
      else => {}
    }
  </aside>
}

// A number, with a bar beside it if it's `out_of` something.
pub view Figure(label: Str, amount: Int, out_of: Int? = none, ...div) {
  <div ...>
    <dt>{label}</dt>
    <dd>
      if out_of is some(whole) {
        <span class="bar"><span style.width="{amount * 100 / whole}%"></span></span>
      }
      {amount.with_commas()}
    </dd>
  </div>
}

pub view LogCaption(log: LogReport) {
  <header class="panel caption">
    <h1>"Under the bark"</h1>
    <RecordButton/>
    <p class="tally">
      if log.mothers == 0 {
        <span>"No beetle has got into this log."</span>
      } else {
        <span>{log.mothers.with_noun("mother", "mothers")}</span>
        <span>"{log.growing} growing"</span>
        <span>"{log.flown} flown"</span>
        <span>"{log.starved} starved"</span>
      }
      if log.killed is some(killed) { <span>"{killed} killed"</span> }
    </p>
  </header>
}
