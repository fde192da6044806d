// A dialog with a heading and a Close button. Any click in it or beside it may close it, so each
// one's place is covered.
import icons { Icon }
import widgets/dialog { Dialog }
import ./cover

pub view Modal(heading: view(), children: view(), on.close, ...Dialog) {
  <Dialog on.close={on.close()} on.click={cover.put_over(event)} ...>
    <header>
      heading()
      <button class="ghost icon" aria-label="Close" on.click={on.close()}>
        <Icon name={icons.x}/>
      </button>
    </header>
    children()
  </Dialog>
}
