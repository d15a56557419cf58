// What the page has to tell the player about what they last did. guidance.stet chooses among these.
import ./outcome { News }
import ./session

// Why the player's last try didn't work.
pub var complaint: Text? = none

pub fn complain(reason: Str) { @complaint = reason }

// Word of a save that couldn't be read is a complaint of a kind, so it goes too.
pub fn dismiss_complaint() {
  @complaint = none
  dismiss_lost_save()
}

var is_lost_save_dismissed = false
pub live is_save_lost = session.is_save_unreadable and not @is_lost_save_dismissed

// This is called once the player does anything at all.
pub fn dismiss_lost_save() { @is_lost_save_dismissed = true }

// What followed from the last action.
pub var news: News? = none

// An automatic call is pressing news, which is told even where there's no room for the rest.
var is_call_pressing = false
pub live pressing_call = if @is_call_pressing { @news?.call } else { none }

pub fn report(latest: News) {
  @news = latest
  @is_call_pressing = true
}

// From now on, the call is told of only with the rest of the news.
pub fn stop_pressing_call() { @is_call_pressing = false }

pub fn forget_news() { @news = none }
