// Draws the messages, and keeps them clear of the dialogs that are its children.
import browser
import widgets/toasts
import ./editing

pub view WithMessages(children: view()) {
  var height = 0.0

  // A form doesn't take back room that it has given up, or its fields would move under a finger.
  var tallest_over_form = 0.0

  task start_over {
    restart on editing.form

    @tallest_over_form = if editing.form is none { 0.0 } else { @height }
  }

  fn follow_height(frame: HTMLElement) {
    list = frame.query_selector(".toasts") else panic("the list of toasts is always drawn")
    ResizeObserver(_ => {
      @height = list.get_bounding_client_rect().height
      if editing.form is not none { @tallest_over_form = max(@tallest_over_form, @height) }
    }).observe(list)
  }

  <div
    class="with-messages"
    style.--messages="{max(@height, @tallest_over_form)}px"
    on.mount={follow_height(element)}
  >
    children()
    <toasts.ToastList/>
  </div>
}
