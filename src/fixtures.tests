// A small cruise that the tests share, and how they plan it.
import ./inputs { Files }
import ./plan { Plan }
import ./planner

// Samples 1010 and 1029 share a bottle, and each of the others has its own.
pub fn files_with(requests: Str, labs: Str = usual_labs) -> Files {
  Files {
    analyses: "analysis,destructive\nnutrients,yes\nDIC,yes\nsalinity,no\noptics,no\n",
    labs: "lab,email,capacity,analyses\n{labs}",
    bottles: """
      sample,station,cast,bottle,depth_m,bottle_ml,container
      1010,7,1,1,1500,1000,60 mL HDPE
      1029,7,1,1,1500,1000,500 mL glass
      1032,7,1,2,10.5,1000,60 mL HDPE
      1041,8,1,1,200,1000,amber vial

      """,
    requests: "investigator,sample,analysis,volume_ml,lab\n{requests}",
  }
}

pub const usual_labs =
  "Bergen,b@bergen.test,2,nutrients;salinity\nKiel,k@kiel.test,2,DIC;nutrients\n"

pub const range_header =
  "investigator,sample,stations,depths_m,container,except,analysis,volume_ml,lab"

pub fn empty_plan(files: Files) -> Plan { Plan.new(inputs.read_cruise(files)) }

// `promised` has the position of each request that is assigned already, and that of its lab.
pub fn completed_plan(files: Files, promised: [(Int, Int)] = []) -> Plan {
  var plan = empty_plan(files)
  for (request, lab) in promised {
    id = plan.cruise.requests.by_id.id_at(request)
    :exactly(volume) = plan.cruise.requests.at(id).volume else panic("it gives a number")
    plan.assign_promised(id, plan.cruise.labs.by_id.id_at(lab), volume)
  }

  planner.complete(edit plan)
  plan
}
