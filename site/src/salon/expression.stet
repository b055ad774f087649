// The sitter's face, whose patience goes as the hair does.
import ./geometry { mix, ramp }
import ./sitting { Sitting }

// The smile and the gaze go from -1 to 1, and the rest from 0 to 1.
pub data Expression {
  smile: F64 = 0.8,
  worry: F64 = 0.0,
  eyes_open: F64 = 0.7,
  mouth_open: F64 = 0.0,
  gaze: F64 = 0.0,
}

pub fn Expression.toward(self, other: Expression, share: F64) -> Expression {
  Expression {
    smile: mix(@smile, other.smile, share),
    worry: mix(@worry, other.worry, share),
    eyes_open: mix(@eyes_open, other.eyes_open, share),
    mouth_open: mix(@mouth_open, other.mouth_open, share),
    gaze: mix(@gaze, other.gaze, share),
  }
}

// Trust gives way to doubt, then to alarm, and at last to resignation.
fn mood(share_lost: F64) -> Expression {
  (alarm, resignation) = (ramp(share_lost, 0.05, 0.7), ramp(share_lost, 0.75, 0.95))
  Expression {
    smile: 0.8 - 1.5 * alarm + 0.55 * resignation,
    worry: alarm - 0.6 * resignation,
    eyes_open: 0.65 + 0.35 * alarm - 0.55 * resignation,
  }
}

pub fn expression_in(sitting: Sitting) -> Expression {
  (usual, progress) = (mood(sitting.head.share_lost()), sitting.progress())
  match sitting.scene {
    :arriving => usual
    :settling if sitting.head.haircut.bands.size % 3 == 2 and 0.5 < progress < 0.8 => Expression {
      ..usual,
      eyes_open: 0.0,
    }
    :settling => usual
    :aiming(side) => Expression { ..usual, gaze: side.sign }
    :cutting(cut) => Expression { ..usual, gaze: cut.snip.cutter.sign }
    :tugging(side) => Expression {
      smile: -0.8,
      worry: 1.0,
      eyes_open: 1.0,
      mouth_open: 0.6,
      gaze: side.sign,
    }
    :agreeing if progress < 0.55 => Expression { smile: 1.0, eyes_open: 0.9 }
    :agreeing => Expression { smile: -0.2, worry: 1.0, eyes_open: 0.25, mouth_open: 1.0 }
    :sneezing => Expression { smile: -0.6, eyes_open: 0.0, mouth_open: 0.2 }
    :bowing if progress < 0.4 => Expression { smile: 0.0, eyes_open: 1.0, mouth_open: 0.7 }
    :bowing | :leaving | :gone => Expression { smile: 1.0, eyes_open: 0.0, mouth_open: 0.3 }
  }
}

expect mood(0.0).smile > mood(0.3).smile > 0.0 > mood(1.0).smile > mood(0.7).smile
expect mood(0.7).eyes_open > mood(0.0).eyes_open > mood(1.0).eyes_open
