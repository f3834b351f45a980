// A round picture that helps to tell one pet from another.
import icons { Icon }
import ../../share/profile { Profile }

pub view Portrait(profile: Profile) {
  live hue = profile.name.bytes.sum(byte => Int(byte) * 47) % 360

  <span class="portrait" style.--hue={@hue}>
    match profile.species {
      :dog => <Icon name={icons.dog}/>
      :cat => <Icon name={icons.cat}/>
      :rabbit => <Icon name={icons.rabbit}/>
      :other => <Icon name={icons.paw_print}/>
    }
  </span>
}
