// Helpers that the tests of several modules share.
import ./kitchen { FoodId, Kitchen }
import ./loading

pub fn kitchen_of(text: Str) -> Kitchen { loading.load(text) }

pub fn id_of(kitchen: Kitchen, name: Str) -> FoodId {
  kitchen.foods.find_where(food => food.name == name) else panic("no such food")
}
