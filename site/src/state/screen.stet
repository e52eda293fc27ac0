// Which parts of the page are showing.

// A narrow window has room for only one of these at a time.
pub table Half | title: Str {
  diary        | "Diary"
  bill         | "Bill"
}

pub table Detail | title: Str {
  disputes       | "Clock and disputes"
  sheet          | "Time sheet"
  terms          | "Contract terms"
}

pub type Overlay = new_call | edit_diary | statement

const wide = "(min-width: 1100px)"

pub var is_wide = Window.matches_media(wide)
pub var half = Half.bill
pub var detail = Detail.disputes
pub var overlay: Overlay? = none

task follow_width {
  loop {
    await Window.wait_for(["resize"])
    @is_wide = Window.matches_media(wide)
  }
}

pub fn show_half(chosen: Half) { @half = chosen }

pub fn show_detail(chosen: Detail) { @detail = chosen }

pub fn show_overlay(chosen: Overlay?) { @overlay = chosen }

pub fn enter_terms() {
  (@half, @detail) = (:bill, :terms)
  Window.focus("allowance")
}

pub action reveal_mark(id: Int) {
  restart if running

  @half = :diary
  await next_draw()
  Window.scroll_into_view("mark-{id}")
}
