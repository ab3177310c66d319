// Ready-made plans for each sea.
import ./coil { Coil }
import ./plan { Plan }
import ./sea { Sea }

// The plan that a person starts from, which has something to mend.
pub fn first_draft(sea: Sea) -> Plan {
  match sea {
    :reef => {
      var plan = Plan(Coil { widening: 28, tightness: 100 }, 16, 22, 22)
      plan.set_thickness(6, 14)
      plan
    }
    :ancient => Plan(Coil { widening: 25, tightness: 100 }, 24, 32, 32)
    :twilight => Plan(Coil { widening: 32, tightness: 50 }, 24, 40, 40)
  }
}

// A plan that lives without any trouble.
pub fn worked_example(sea: Sea) -> Plan {
  match sea {
    :reef => Plan(Coil { widening: 30, tightness: 100 }, 30, 22, 22)
    :ancient => Plan(Coil { widening: 22, tightness: 70 }, 28, 32, 32)
    :twilight => Plan(Coil { widening: 39, tightness: 10 }, 36, 40, 40)
  }
}
