// Reasons to doubt the picture, which show right below it, so that it doesn't move under a drag.
import ../rules/wording
import ../state/document

pub view Warnings() {
  live survey = document.current

  <div class="warnings" role="alert">
    if document.is_unreadable {
      <p class="alert warning">
        "The span that was saved in this browser couldn't be read, so this is the example."
      </p>
    }
    if wording.old_survey_notice(document.dates, @survey.visit) is some(notice) {
      <p class="alert warning">{notice}</p>
    }
    if document.misfit is some(why) {
      <p class="alert danger">"No wire fits. {wording.misfit(why)}"</p>
    } else if @survey.span.is_measured_near_a_pole() {
      <p class="alert warning">
        "The measured point is near a pole, where a small error changes the sag a lot. Measure near the middle if you can."
      </p>
    }
    if not @survey.figures.conditions.any(it => it.celsius > @survey.span.measured_celsius) {
      <p class="alert warning">
        "No condition is hotter than the wire was when it was measured, so heat isn't allowed for."
      </p>
    }
  </div>
}
