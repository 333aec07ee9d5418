// A small cruise that the tests share.
import ./inputs { Files }

// Samples 1010 and 1029 share a bottle, and each of the others has its own.
pub fn files_with(requests: Str, labs: Str = usual_labs) -> Files {
  Files {
    analyses: "analysis,destructive\nnutrients,yes\nDIC,yes\nsalinity,no\noptics,no\n",
    labs: "lab,email,capacity,analyses\n{labs}",
    bottles: """
      sample,station,cast,bottle,depth_m,bottle_ml,container
      1010,7,1,1,1500,1000,60 mL HDPE
      1029,7,1,1,1500,1000,500 mL glass
      1032,7,1,2,10.5,1000,60 mL HDPE
      1041,8,1,1,200,1000,amber vial

      """,
    requests: "investigator,sample,analysis,volume_ml,lab\n{requests}",
  }
}

pub const usual_labs =
  "Bergen,b@bergen.test,2,nutrients;salinity\nKiel,k@kiel.test,2,DIC;nutrients\n"

pub const range_header =
  "investigator,sample,stations,depths_m,container,except,analysis,volume_ml,lab"
