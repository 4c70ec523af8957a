// A card game in which your hand is the lake behind a dam.
import icons { Icon }
import widgets/dialog
import widgets/toasts
import widgets/tooltips
import ./commands
import ./links
import ./question
import ./rules/record { Record }
import ./screen
import ./session
import ./views/calendar { Calendar }
import ./views/career_bar { CareerBar }
import ./views/controls { Controls }
import ./views/dam { Dam }
import ./views/ending { CareerEnding, Ending }
import ./views/help { HelpDialog, Welcome }
import ./views/lake { Lake }
import ./views/logbook { LogbookDialog }
import ./views/map { ValleyMap }
import ./views/preview_chart { PreviewChart }
import ./views/scoreboard { Census, Scoreboard }
import ./views/winter { Winter }
import ./views/year_dialog { YearDialog }

// Only four functions write the save, and each tells the rules which record the player saw.
claim never uses Storage.set except [
  session.start,
  session.save_week,
  session.end_winter,
  session.make_amends,
]

// Whatever is added to the page, a release that could overflow the lake, or that throws the year
// away, is played only after a yes to that very release, in that very game.
claim never uses Record.end_week except [session.save_week]

claim before session.save_week(seen, release) {
  Record.could_overflow(seen, release) returned false
    or any question.ask(shown, plan, asked) returned true {
      shown == seen and plan == release and asked.could_overflow
    }
}

claim before session.save_week(seen, release) {
  Record.throws_year_away(seen, release) returned false
    or any question.ask(shown, plan, asked) returned true {
      shown == seen and plan == release and asked.topic is :loss(_, _)
    }
}

// Nor does the page say of any other release that it will lose the year.
claim before question.ask(seen, release, asked) {
  if asked.topic is :loss(_, _) { Record.throws_year_away(seen, release) returned true }
}

// A release that only amends could make good has a question of its own, and no other release does.
claim before session.save_week(seen, release) {
  Record.throws_year_away(seen, release) returned true
    or Record.counts_on_amends(seen, release) returned false
    or any question.ask(shown, plan, asked) returned true {
      shown == seen and plan == release and asked.topic == :need_for_amends
    }
}

claim before question.ask(seen, release, asked) {
  if asked.topic == :need_for_amends { Record.counts_on_amends(seen, release) returned true }
}

table Sheet | label: Str    | icon: icons.Drawing {
  help      | "How to play" | icons.circle_question_mark
  logbook   | "Logbook"     | icons.book_open
  new_year  | "New year"    | icons.calendar_plus
}

var open_sheet: Sheet? = if links.invitation is none { none } else { :new_year }

fn close_sheet() {
  @open_sheet = none
  links.forget_invitation()
}

view Page() {
  <main class="dark" on.keydown={commands.press(event)}>
    <header class="masthead">
      <h1>"A Hand Like a Reservoir"</h1>
      <Scoreboard/>
      <nav aria-label="Game">
        for sheet in Sheet.all { <SheetButton sheet={sheet}/> }
      </nav>
    </header>
    if session.has_lost_save { <LostSaveNotice/> }
    if session.career is some(career) { <CareerBar career={career}/> }
    <Calendar/>
    <div class="board-frame">
      <div class="board">
        <Lake/>
        <Dam/>
        if screen.layout == :tall and not session.game.is_over() { <PreviewChart/> }
        <ValleyMap/>
        <Census/>
        <Welcome on.ask_for_help={@open_sheet = :help}/>
      </div>
    </div>
    <div class="console">
      if session.career is some(career) and career.is_winter() {
        <Winter career={career}/>
      } else if session.career is some(career) and career.is_over() {
        <CareerEnding career={career} on.choose_year={@open_sheet = :new_year}/>
      } else if session.game.is_over() {
        <Ending on.choose_year={@open_sheet = :new_year}/>
      } else {
        <Controls/>
        if screen.layout == :wide { <PreviewChart/> }
      }
    </div>
    if @open_sheet is some(sheet) {
      match sheet {
        :help => <HelpDialog on.close={close_sheet()}/>
        :logbook => <LogbookDialog on.close={close_sheet()}/>
        :new_year => <YearDialog on.close={close_sheet()}/>
      }
    }
    <toasts.ToastList/>
    <dialog.ConfirmDialog/>
    <tooltips.Tooltips/>
  </main>
}

view SheetButton(sheet: Sheet) {
  <button class="ghost small" aria-label={sheet.label} on.click={@open_sheet = sheet}>
    <Icon name={sheet.icon}/>
    <span>{sheet.label}</span>
  </button>
}

view LostSaveNotice() {
  var is_dismissed = false

  if not @is_dismissed {
    <div class="alert warning lost-save" role="alert">
      <p>"Your saved game and your bests couldn't be read, so a new game has begun."</p>
      <button class="small" on.click={@is_dismissed = true}>"Dismiss"</button>
    </div>
  }
}
