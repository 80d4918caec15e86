// Phones are grouped by age, from the newest to the oldest.
import json { Json }

pub table PhoneAge | years: Str | reach: Str {
  under_2          | "0–1"      | "up to 1 year old"
  under_4          | "2–3"      | "up to 3 years old"
  under_6          | "4–5"      | "up to 5 years old"
  under_8          | "6–7"      | "up to 7 years old"
  under_10         | "8–9"      | "up to 9 years old"
  older            | "10+"      | "of any age"
}

PhoneAge is Json

// A billion is more than any bank has on one version, and keeps every total exact.
pub type Count = Int where 0 <= it <= 1_000_000_000, "must be from 0 to 1,000,000,000"

// A number of customers for each PhoneAge, in the same order.
pub type Census = [Count; 6]
