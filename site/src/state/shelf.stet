// The spans that were last replaced. They're saved, since Undo doesn't outlast a reload or another
// tab's change.
import json { Json }
import storage
import ../rules/survey { Survey }

const most_spans = 10

// The latest comes first.
data Shelf is Json { spans: List<Survey> = [] }

live store = storage.slot("replaced_spans", Shelf {})

pub live spans = @store.value.spans

pub fn put(survey: Survey) {
  @store.change(shelf => {
    shelf.spans.retain(other => not survey.supersedes(other))
    shelf.spans.insert(0, copy survey)
    shelf.spans.truncate(most_spans)
  })
}
