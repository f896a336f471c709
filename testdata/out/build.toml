version = "[@VERSION_@]"
date = "[@DATE__@]"
commit = "[@COMMIT__@]"
