# Notes

## Open questions about the spec

- **What if the head won't approve one student's lower grade?** Lowering only the others would give
  identical answers different points. So the whole regrade is refused, until the head approves that
  student or the ruling is changed.
- **When is a grade released?** When the head commits it. There is no separate step.
- **What is a lower grade?** Fewer points, a smaller share of the possible points, or a pass that
  becomes a fail. Any one of those needs approval.
- **May a wrong accent earn part of the points on a question that tests accents?** Yes, but it always
  has to cost something (rule 2).
- **Who makes someone a course head?** The department's administrator. Students have no accounts.

## Rules that must always hold

1. If I wrote the same answer to a question as another student, I get the same points for it.
2. On a question that tests accents, a wrong accent never earns full points. My group earns less
   than the group with the same differences and the right accents, unless it earns nothing.
3. My released grade is never lowered unless the course head approved that for me, by name, in that
   regrade. It is never taken away.
4. What the head commits is exactly what the head previewed, and no grade is released while an
   answer is waiting for a ruling.
5. An answer that the key accepts earns full points, and no answer earns more.
6. Only a course's head and instructors see or change its exams, and only its head commits grades.
