// The page's layout. The outline is beside the other views, or on a narrow screen is one of them.
import extra/panes { Pane, Panes }
import widgets/tabs
import ../store
import ./casting_board { CastingBoard }
import ./company_cards { CompanyCards }
import ./doubling_grid { DoublingGrid }
import ./entry_fields
import ./outline_pane { OutlinePane }
import ./roles_table { RolesTable }
import ./stage_chart { StageChart }
import ./summary { Summary }

table Tab  | label: Str {
  outline  | "Outline"
  casting  | "Casting"
  doubling | "Doubling"
  stage    | "On stage"
  roles    | "Roles"
  company  | "Company"
}

const layout = [
  Pane { label: "Outline", size: 350, least: 280, most: 640 },
  Pane { label: "Casting", least: 480 },
]

var chosen_tab = Tab.casting
var is_wide = has_room_for_panes()

live offered_tabs = Tab.all.filter(tab => tab != :outline or not @is_wide)
live shown_tab = if @offered_tabs.has(@chosen_tab) { @chosen_tab } else { Tab.casting }

fn has_room_for_panes() -> Bool { Window.size().0 >= 900 }

task follow_window {
  loop {
    await Window.wait_for(["resize"])
    if has_room_for_panes() == @is_wide { continue }

    // The other layout has fields of its own.
    entry_fields.leave_field()
    await next_draw()
    @is_wide = has_room_for_panes()
  }
}

pub view Workspace() {
  <div class="workspace" class.has-panes={@is_wide}>
    if @is_wide {
      <Panes panes={layout}>
        view pane(index) {
          if index == 0 { <OutlinePane/> } else { <TabbedViews/> }
        }
      </Panes>
    } else {
      <TabbedViews/>
    }
  </div>
}

view TabbedViews() {
  <main>
    if store.is_unreadable {
      <p class="alert warning">
        "The play that was saved here couldn't be read, so this is the sample. You can recover it from the File menu."
      </p>
    }
    <Summary/>
    <tabs.Tabs
      id="views"
      class="view-tabs"
      aria-label="Views"
      items={@offered_tabs}
      selected={@shown_tab}
      on.select={@chosen_tab = value}
    >
      view label(tab) { {tab.label} }
    </tabs.Tabs>
    <tabs.Panel id="views" class="panel panel-{@shown_tab.name}">
      match @shown_tab {
        :outline => <OutlinePane/>
        :casting => <CastingBoard on.inspect={if not @is_wide { @chosen_tab = :outline }}/>
        :doubling => <DoublingGrid/>
        :stage => <StageChart/>
        :roles => <RolesTable/>
        :company => <CompanyCards/>
      }
    </tabs.Panel>
  </main>
}
