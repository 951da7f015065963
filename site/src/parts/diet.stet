import icons { Icon }
import ../rules/foods { Food }
import ../saved

pub view DietPicker() {
  <fieldset>
    <legend>"I've been told to avoid"</legend>
    for food in Food.all {
      is_avoided = saved.avoided.has(food)
      <label class.on={is_avoided}>
        <input type="checkbox" checked={is_avoided} on.change={saved.set_avoided(food, checked)}/>
        if is_avoided { <Icon name={icons.ban}/> }
        {food.label}
      </label>
    }
  </fieldset>
}
