# Ann and Fay leave after the first offers go out, and Gil and Hal apply late.

district north
school oak 1: ann bo gil fay
applicant ann: oak
applicant bo: oak elm
withdraw ann

district south
school elm 1: bo dee hal eve
school ash 1: gil cy eve
applicant cy: ash
applicant dee: elm
applicant eve: elm ash
applicant fay: oak
withdraw fay

district west
school pine 1: gil hal
late gil: ash oak pine
late hal: elm pine
