// Reduces pages for tests, and puts the results in words.
import ./budget { Budget }

pub table Limit | budget: Budget {
  unlimited     | Budget { spare_bytes: none }
  tight         | Budget { spare_bytes: 0 }
}
