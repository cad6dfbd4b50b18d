// The logbook's pictures, which are painted afresh from where she was.
import browser
import ../picture/painter
import ../picture/sights
import ../rules/errands { Errand }
import ../rules/eye { Eye, Pose }
import ../rules/lens { Lens }
import ../stroll

pub view Photo(pose: Pose, label: Str, sight: Errand? = none) {
  <canvas
    width="720"
    height="405"
    role="img"
    aria-label={label}
    on.mount={develop(element, pose, sight)}
  ></canvas>
}

// A sight is shown from its viewpoint, half a minute after it began.
pub view SightPhoto(errand: Errand, label: Str) {
  <Photo pose={Pose.standing(errand.viewpoint(), errand.sight(), 30)} label={label} sight={errand}/>
}

fn develop(canvas: HTMLCanvasElement, pose: Pose, sight: Errand?) {
  eye = Eye(pose)
  var begun = Map<Errand, F64>()
  if sight is some(errand) { begun[errand] = 0.0 }
  painter.paint(canvas, Lens(eye, 720.0, 405.0), stroll.scenery, sights.all(begun, eye))
}
