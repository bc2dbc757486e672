// The tools along the foot of the chart, which double as its legend.
import icons { Icon }
import ../commands { Action }
import ../rules/land { Grade, Job }
import ../words

pub view Toolbar() {
  <div class="panel toolbar">
    <div role="group" aria-label="Dikes">
      for grade in Grade.all {
        <Tool does={:pick_tool(Job.build(grade))}>
          <span class="swatch {grade.name}"></span>
          <span>{grade.label} " " <small>{words.meters(grade.crest)}</small></span>
        </Tool>
      }
    </div>
    <div role="group" aria-label="Other tools">
      <Tool does={:pick_tool(Job.remove)}><Icon name={icons.shovel}/></Tool>
      <Tool does={:pick_tool(none)}><Icon name={icons.hand}/></Tool>
      <Tool does={:reeve}><Icon name={icons.feather}/><span class="wide-only">"Reeve"</span></Tool>
    </div>
    <div role="group" aria-label="Time">
      <Tool does={:pause}><Icon name={icons.pause}/></Tool>
      <Tool does={:hurry}><Icon name={icons.fast_forward}/></Tool>
      <Tool does={:call_storm}><Icon name={icons.cloud_lightning}/></Tool>
    </div>
    <div role="group" aria-label="The chart">
      <Tool does={:open(:register)}><Icon name={icons.book_open}/></Tool>
      <Tool does={:open_atlas}>
        <Icon name={icons.history}/><span class="spare">"Atlas"</span>
      </Tool>
      <Tool does={:open(:help)}><Icon name={icons.circle_question_mark}/></Tool>
    </div>
    <div>
      <Tool does={:new_coast}>
        <Icon name={icons.file_plus}/><span class="roomy">"New coast"</span>
      </Tool>
    </div>
  </div>
}

pub view Tool(does: Action, children: view(), ...button) {
  (label, keys) = commands.label_and_keys(does) else return

  <button
    class="ghost"
    aria-label={label}
    aria-pressed={commands.is_on(does)}
    data-tip={label}
    data-tip-keys={keys.upper_ascii()}
    on.click={commands.run(does)}
    ...
  >
    children()
  </button>
}
