# Ann, Cy and Dee change their lists after the first offers go out.

district north
school oak 1: ann bo
school elm 1: bo ann
applicant ann: oak elm
applicant bo: oak
change ann: ash elm oak

district south
school ash 1: cy ann
school pine 1: dee cy
applicant cy: pine
applicant dee: pine
change cy: elm pine
change dee: ash
