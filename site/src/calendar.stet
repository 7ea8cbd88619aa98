// A month of commissions, with how far the player has got with each.
import icons { Icon }
import time { DayNumber, YearMonth }
import widgets/dialog
import ./commissions { Day, Weekday, first_day }
import ./daybook
import ./desk

table Mark    | label: Str {
  scored      | "Finished"
  gold        | "Gold"
  on_time     | "On time"
  half_played | "Half-played"
}

table icon_of(mark: Mark) -> icons.Drawing {
  :scored      => icons.check
  :gold        => icons.crown
  :on_time     => icons.clock
  :half_played => icons.droplet
}

fn has_mark(day: Day, mark: Mark) -> Bool {
  match mark {
    :scored => daybook.scores.best(day) is not none and not daybook.scores.is_gilded(day)
    :gold => daybook.scores.is_gilded(day)
    :on_time => daybook.scores.is_on_time(day)
    :half_played => desk.is_half_played(:commission(day))
  }
}

fn month_of(day: Day) -> YearMonth { commissions.date_of(day).year_month() }

fn days_in(month: YearMonth) -> List<Day> {
  month.first_day().through(month.last_day()).filter_map(date => Day.of(date.day_number()))
}

fn id_of(day: Day) -> HtmlName { "calendar-{day}" }

pub view Calendar(on_desk: Day, on.close) {
  var today = desk.today()
  var turned_to = on_desk

  // The device's date may have gone back since the commission was opened, even to before the first.
  live latest: Day = max(@today, first_day)
  live month = month_of(min(@turned_to, @latest))
  live days = days_in(@month)
  live can_turn_back = @days[0] > first_day
  live can_turn_on = @month < month_of(@latest)

  task watch_for_midnight {
    loop {
      await sleep(1s)
      @today = desk.today()
    }
  }

  fn focus(day: Int) {
    @turned_to = day.clamp(first_day, @latest)
    Window.focus(id_of(@turned_to))
  }

  // The button is greyed out at the last month that it can reach, so a day takes the focus.
  fn turn(day: Day) {
    @turned_to = day
    if not (@can_turn_back and @can_turn_on) { focus(day) }
  }

  fn press_on(day: Day, event: KeyEvent) {
    if event.alt or event.ctrl or event.meta { return }
    step = match event.key {
      "ArrowLeft" => -1
      "ArrowRight" => 1
      "ArrowUp" => -7
      "ArrowDown" => 7
      else => return
    }

    event.prevent_default()
    focus(day + step)
  }

  <dialog.Dialog class="calendar" aria-label="Calendar" on.close={on.close()}>
    <div class="leaf" on.mount={focus(on_desk)}>
      <header>
        <button
          class="ghost icon"
          aria-label="Previous month"
          disabled={not @can_turn_back}
          on.click={turn(@days[0] - 1)}
        >
          <Icon name={icons.chevron_left}/>
        </button>
        <h2 aria-live="polite">"{time.month_names[@month.month - 1]} {@month.year}"</h2>
        <button
          class="ghost icon"
          aria-label="Next month"
          disabled={not @can_turn_on}
          on.click={turn(@days[0] + @days.size)}
        >
          <Icon name={icons.chevron_right}/>
        </button>
      </header>
      <button class="ghost icon close" aria-label="Close" on.click={on.close()}>
        <Icon name={icons.x}/>
      </button>
      <div class="days" role="group" aria-label="Days">
        for weekday in Weekday.all {
          <span aria-hidden="true">{weekday.label.first_bytes(3)}</span>
        }
        for day in @days {
          <DayButton
            day={day}
            today={@today}
            aria-current={if day == on_desk { "page" } else if day == @today { "date" }}
            on.keydown={press_on(day, event)}
            on.click={
              desk.turn_to(day)
              on.close()
            }
          />
        }
      </div>
      <dl>
        <div><dt>"Streak"</dt><dd>{daybook.scores.streak(@today)}</dd></div>
        <div><dt>"Longest"</dt><dd>{daybook.scores.longest_run()}</dd></div>
      </dl>
      <ul aria-label="Marks">
        for mark in Mark.all { <li><Icon name={icon_of(mark)}/>{mark.label}</li> }
      </ul>
    </div>
  </dialog.Dialog>
}

view DayButton(day: Day, today: DayNumber, ...button) {
  live marks = Mark.all.filter(mark => has_mark(day, mark))

  <button
    id={id_of(day)}
    class="plain day"
    class.gilded={@marks.has(:gold)}
    class.today={day == today}
    style.--column={Int(commissions.weekday_of(day)) + 1}
    disabled={day > today}
    aria-label={commissions.title_of(day)}
    aria-description={@marks.map(mark => mark.label).join(", ")}
    ...
  >
    {commissions.date_of(day).day}
    <span class="marks">
      for mark in @marks {
        <span class="mark-{mark.name}"><Icon name={icon_of(mark)}/></span>
      }
    </span>
  </button>
}
