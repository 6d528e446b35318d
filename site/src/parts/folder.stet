// The frame of every dialog: a title, a line under it, and a way out.
import icons { Icon }
import widgets/dialog

pub view Folder(title: Str, subtitle: Str, children: view(), on.close, ...dialog) {
  <dialog.Dialog class="folder" aria-label={title} on.close={on.close()} ...>
    <div class="heading">
      <div><p class="eyebrow">{subtitle}</p><h2>{title}</h2></div>
      <button class="icon ghost" aria-label="Close" on.click={on.close()}>
        <Icon name={icons.x}/>
      </button>
    </div>
    <div class="contents">children()</div>
  </dialog.Dialog>
}
