// What the engineer has asked for, once the command line has been read and found good.
import ./calendar { Year }
import ./dimming { Plan }
import ./event_list
import ./output { Output }
import ./report
import ./timeline { Site }

pub type Layout = calendar | list

pub data Request { site: Site, plan: Plan, year: Year, layout: Layout }

pub fn Request.output(self) -> Output {
  match @layout {
    :calendar => Output { text: report.text(@site, @plan, @year) }
    :list => event_list.of(@site, @plan, @year)
  }
}
