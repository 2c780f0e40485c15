// The three buttons that fly the craft on a touch screen.
import icons { Icon }
import ../input { Control }

pub view Pad() {
  <div class="pad">
    <Key control={:left} label="Tilt left"><Icon name={icons.arrow_left}/></Key>
    <Key control={:right} label="Tilt right"><Icon name={icons.arrow_right}/></Key>
    <Key control={:spin} label="Spin"><Icon name={icons.arrow_up}/></Key>
  </div>
}

// The empty handler for moves makes the button keep a pointer that slides off it.
view Key(control: Control, label: Str, children: view()) {
  <button
    class="plain glass key-{control.name}"
    class.is-held={input.is_held(control)}
    aria-label={label}
    tabindex="-1"
    on.pointerdown={input.hold("pointer {event.id}", control)}
    on.pointermove={}
    on.pointerup={input.release("pointer {event.id}")}
    on.pointercancel={input.release("pointer {event.id}")}
    on.contextmenu.prevent={}
  >
    children()
  </button>
}
