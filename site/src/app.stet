import widgets/toasts
import ./views/card_view { CardView }

view Page() {
  <main class="stage"><CardView/><toasts.ToastList/></main>
}
