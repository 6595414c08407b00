// The form for a report of any kind, or a follow-up.
import time { Date }
import ../../share/miles { Mile }
import ../../src/obstacles
import ./posting { PostingForm }
import ./report_fields { ReportFields }
import ./unsent { Purpose }

// It starts from the unsent report for this purpose, or else suggests `day`.
pub view ReportForm(
  purpose: Purpose,
  day: Date,
  heading: view() = view() {},
  buttons: view() = view() {},
  on.post,
) {
  live report = unsent.find(purpose)

  // A form that's opened on a report that may have been saved is locked, since a change would be
  // lost if it was. The form that sent the report needs no lock, as Stet holds that one.
  var is_locked = posting.may_be_saved(purpose)

  task unlock {
    await until not posting.may_be_saved(purpose)
    @is_locked = false
  }

  <PostingForm purpose={purpose} on.post={on.post()}>
    heading()
    <ReportFields purpose={purpose} day={day} disabled={@is_locked}/>
    if @is_locked {
      <p class="alert" role="status">
        "This may already be on the board. You can change it or post it once the server has said."
      </p>
    } else if purpose is :fallen_tree and miles.parse(@report?.entries.mile else "") is some(mile) {
      <SameTree mile={mile} on.post={on.post()}/>
    }
    <footer>
      if @report is some(begun) {
        <button type="button" class="ghost" on.click={unsent.forget(begun.id)}>"Cancel"</button>
      }
      buttons()
      <button class="primary" disabled={@is_locked}>"Post the report"</button>
    </footer>
  </PostingForm>
}

// Offers to post its form's day and note as a follow-up instead. Nothing waits for this query.
view SameTree(mile: Mile, on.post) {
  live nearest = Server.obstacles.tree_near(mile)
  var declined: Text? = none

  if @nearest is some(some(tree)) and @declined != tree.id {
    <div id="same-tree" class="alert stack offer" role="status">
      <p>
        "A tree has already been reported at mile {tree.deciding.span.south}. Is yours the same one?"
      </p>
      for i, remark in [tree.first_remark, tree.deciding.remark] if not remark.is_blank() key i {
        <p class="muted">"“{remark}”"</p>
      }
      <p class="row">
        <button
          type="button"
          on.click={
            await posting.follow_up(:fallen_tree, tree.id, :still_there, form)
            await on.post()
          }
        >
          "Yes, post “Still there”"
        </button>
        <button type="button" on.click={@declined = tree.id}>"No, it's another"</button>
      </p>
    </div>
  }
}
