# Three districts, five seats and six applicants. Each list begins with the favorite.

district north
school oak 2: eve cy ann bo fay
applicant ann: oak pine elm
applicant bo: oak elm ash

district south
school elm 1: bo dee cy eve
school ash 1: dee fay bo
applicant cy: elm oak
applicant dee: elm ash

district west
school pine 1: ann eve fay
applicant eve: pine oak
applicant fay: ash pine oak
