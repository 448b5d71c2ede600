// The tools, and the varieties and blocks to paint with.
import icons { Icon }
import ./chip { EntryChip }
import ./panels/variety_forms { AddButton }
import ./rules/plot { block_name, max_blocks }
import ./state/gesture
import ./state/saved
import ./state/tools { Tool }

pub view Toolbox() {
  <section class="toolbox" aria-label="Tools">
    <div class="tools">
      for tool in Tool.all {
        <button aria-pressed={tools.tool == tool} on.click={gesture.change_tool(tool)}>
          <ToolIcon tool={tool}/>
          {tool.label}
        </button>
      }
    </div>
    <p class="hint">{tools.tool.hint}</p>
    if tools.tool == :block { <BlockChoices/> } else { <VarietyChoices/> }
  </section>
}

view ToolIcon(tool: Tool) {
  match tool {
    :look => <Icon name={icons.eye}/>
    :plant => <Icon name={icons.hop}/>
    :clear => <Icon name={icons.eraser}/>
    :move => <Icon name={icons.arrow_left_right}/>
    :establish => <Icon name={icons.lock}/>
    :block => <Icon name={icons.layout_dashboard}/>
    :wet => <Icon name={icons.droplets}/>
    :dry => <Icon name={icons.sun}/>
    :unusable => <Icon name={icons.trees}/>
  }
}

view VarietyChoices() {
  if saved.trial.varieties.is_empty() { <AddButton label="Add your varieties"/> }
  <div class="varieties" role="group" aria-label="Varieties to paint">
    for variety in saved.trial.varieties {
      placed = saved.survey.tally(variety.entry).plots.size
      mark = if variety.is_standard { ", standard" } else { "" }
      <button
        class="plain"
        aria-label="{variety.name}{mark}, {placed} of {variety.plants} placed"
        aria-pressed={tools.entry == variety.entry}
        on.click={tools.choose_variety(variety.entry)}
      >
        <EntryChip entry={variety.entry}/>
        <span class="name">{variety.name}</span>
        <small class.short={placed < variety.plants} class.over={placed > variety.plants}>
          "{placed}/{variety.plants}"
        </small>
      </button>
    }
  </div>
}

view BlockChoices() {
  <div class="blocks" role="group" aria-label="Blocks to paint">
    for block in 0..max_blocks {
      if not tools.used_blocks.has(block) and tools.block != block { continue }
      <button
        aria-label="Block {block_name(block)}"
        aria-pressed={tools.block == block}
        on.click={tools.choose_block(block)}
      >
        {block_name(block)}
      </button>
    }
    <button
      class="whole"
      disabled={tools.unused_block is none}
      on.click={tools.choose_block(tools.unused_block)}
    >
      <Icon name={icons.plus}/>
      "New block"
    </button>
    <button class="whole" aria-pressed={tools.block is none} on.click={tools.choose_block(none)}>
      <Icon name={icons.eraser}/>
      "No block"
    </button>
  </div>
}
